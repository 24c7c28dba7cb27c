// The ways that a command fails, apart from io.Error.

// The command asked for something that the rules don't allow, and has changed nothing.
pub data Refused { reason: Text }

// A file doesn't hold what was written to it.
pub data Damaged { file: Text, reason: Text }
