# Old Client Interpreter

A daemon that lets old local clients keep using an upgraded registry service.

    stet build
    tmp/main serve --listen old.sock --service new.sock --rules demo/rules.json --state state
