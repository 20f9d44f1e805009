// What the page says when it couldn't use the save, or make a change to it.
