# files: legacy/report_table.py
