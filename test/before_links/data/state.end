
3569999049 4727 15 2 3396
