# files: legacy/results_archive.py
