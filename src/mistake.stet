// Something that's wrong with a menu or an order. `at` is a byte offset in the menu file, and is
// none for a mistake in an order that came from the command line.
pub data Mistake { at: Size?, message: Text }
