// Tells a line break that only wraps a sentence, as in text from a PDF, from one that parts two
// rows.
