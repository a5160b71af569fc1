// Simulated address spaces that fork cheaply, by sharing pages and page tables until somebody
// writes through them.

pub module
