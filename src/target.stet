// The part of the memory that a test's beam was aimed at.

// The addresses of its first and last bytes.
pub data Target { first: Size, last: Size } where first <= last
