
2017586243 10857 18 2 4251
