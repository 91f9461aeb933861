// Reads the pencil marks on a scanned answer sheet.
