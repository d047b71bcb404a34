// Steps around a ring.
int next(int at, int size) { return (at + 1) % size; }
