// Something that the user has to put right before the draft can be marked.
pub data Refusal { message: Text }
