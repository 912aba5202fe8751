// What the commands print.
import ./manifest { Manifest }

pub fn status(state: Manifest) -> Text { "threshold: {state.index.threshold}%" }
