// Saved texts that couldn't be read as a house.
