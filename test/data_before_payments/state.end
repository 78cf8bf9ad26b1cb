
258871848 7742 14 2 3958
