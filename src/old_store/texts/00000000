oneNAME