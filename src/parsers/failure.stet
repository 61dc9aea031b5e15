// How a practice parser fails. Its crash is only acted out, as a failure of its own.

pub type Failure = crashed(Text) | rejected(Text)
