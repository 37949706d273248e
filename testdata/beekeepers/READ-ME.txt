The 2008 to 2012 files were on the disk that failed.
