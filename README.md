# Pages in the Wind

Reorder the windblown pages of an outdoor opera, and every he, she and it attaches to someone new.
