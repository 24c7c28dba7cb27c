Í'ëÉ¦!Öm%9À