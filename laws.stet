// Discovers equations that a program's functions appear to obey, and replays them as regression
// tests.

pub module
