// A fault in what was asked for or given, with a message for the user.
pub data Problem { message: Text }
