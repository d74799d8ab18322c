
2059930039 15272 24 2 4824
