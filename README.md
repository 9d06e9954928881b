# Words, Lines and Pages

`wlp` measures a translation job in each client's billing unit.

    stet build -o tmp/wlp
    tmp/wlp count TEXT
