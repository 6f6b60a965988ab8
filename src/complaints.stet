// How the command warns or complains, on standard error.

import system

pub fn complain(message: Str) { Log.line("ferret: {system.unquoted_line(message)}") }
