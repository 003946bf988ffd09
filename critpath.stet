// Keeps earliest times, latest times and slack current in an acyclic graph as its delays change,
// and lists the tightest paths in order.

pub module
