// Why the input was refused, in words for the person who runs the command.
pub data Problem { message: Text }

// Returns the same problem, with the place where it was found in front.
pub fn Problem.inside(self, place: Str) -> Problem { Problem { message: "{place}: {@message}" } }
