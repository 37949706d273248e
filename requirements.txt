# The glue uses Python's standard library alone.
# files: src/charsets.py src/findings.py src/header_lines.py src/html_text.py src/japanese.py src/mail_dates.py src/mail_lines.py src/mbox_cuts.py src/mime_parts.py src/mime_text.py src/pasted.py src/snapshots.py
