# folders
Lists a flat sorted list of keys as if it were folders, one level and one page at a time.
