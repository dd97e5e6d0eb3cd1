
855155785 5473 11 2 3452
