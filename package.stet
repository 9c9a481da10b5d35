stet 55

limits src/demo/main.stet
  may edit $--out
