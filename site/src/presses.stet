// Tells a double press from two presses that were each meant.
