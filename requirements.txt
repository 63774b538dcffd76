# files: legacy/reading_circles.py
