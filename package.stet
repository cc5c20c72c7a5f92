stet 55 sha384:26ddffcae810c9e652173bd82c143449b901fbec22662ef3d37be99e9c436ea6b13803723d2f2c6d0cbd96cded67af8a

limits src/main.stet
  may listen on 127.0.0.1:($--local or 7401), $--listen
  may read $BACKUP_SENT, /etc/localtime, /usr/share/zoneinfo
  may edit $--data, data
  may connect to 127.0.0.1:($--local or 7401), $--from, each $--neighbor
