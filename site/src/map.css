#map { display: block; width: 100%; height: 100%; max-width: none; user-select: none }
