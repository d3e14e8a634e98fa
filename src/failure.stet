// The ways that a run can fail, before it prints anything. Each holds the message for the user.
pub type Failure = bad_trace(Text) | bad_option(Text) | unreadable(Text)
