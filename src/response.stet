// What one person sent to the consultation.
import bytes { Bytes }

pub data Response { id: Text, text: Text }

pub Response is Bytes
