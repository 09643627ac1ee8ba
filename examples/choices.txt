7 = 8  # my old channel 7 is the scan's channel 8
1 = 1  # I can barely receive region 3's Harbor One
