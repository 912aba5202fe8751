// What one person sent to the consultation.
import bytes { Bytes }

pub data Response { id: Text, text: Text }

pub Response is Bytes

// Responses are numbered from 0, in the order in which they were received.
pub type ResponseNumber = u32
