
341796803 6557 16 2 4820
