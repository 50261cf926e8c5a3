// How much one person can save in a day. Anyone can make an account, and every order shares the
// server's memory.
