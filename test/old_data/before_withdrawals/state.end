
3468450563 2576 10 2 2025
