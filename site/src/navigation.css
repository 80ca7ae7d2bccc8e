.waiting { margin-inline-start: auto }
