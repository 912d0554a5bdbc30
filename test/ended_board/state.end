
3465162740 27275 41 2 6371
