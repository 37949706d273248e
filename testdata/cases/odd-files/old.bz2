BZh91AY&SY