│м'К[n▄╘ЯдNри╕!жm%9ю