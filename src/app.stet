// Where the tutor is, and what they've chosen. This module knows nothing about the screen.

pub data App { selected: Size = 0 }
