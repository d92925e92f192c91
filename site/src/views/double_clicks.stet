// Keeps the second half of a double click from landing on the page behind a form that it closed.
