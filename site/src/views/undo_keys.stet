// Ctrl+Z and Ctrl+Shift+Z.
