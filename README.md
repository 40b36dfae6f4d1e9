# extensible
Prepares an extensible document for a reader that knows only some extensions, and decides which unknown parts remain safe to keep after editing.
