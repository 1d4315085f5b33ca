stet 55 sha384:26ddffcae810c9e652173bd82c143449b901fbec22662ef3d37be99e9c436ea6b13803723d2f2c6d0cbd96cded67af8a

// All that this program may access. If its code needs more, stet check says what to add.
limits src/main.stet
  may read $--config, $--socket, /usr/share/zoneinfo
  may edit $--state
  may listen on $--socket
  may connect to $--socket
  may run $--player *
  only src/players, src/player_path may use programs
  only src/players may use Exec.spawn
  only src/journal, src/lab, src/player_path, src/players, src/key_socket may use files
