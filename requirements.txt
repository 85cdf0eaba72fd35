# files: legacy/notelist.py
