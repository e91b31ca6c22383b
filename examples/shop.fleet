# service NAME MINIMUM
service web   3
service api   2
service db    2
service cache 1

# machine NAME SERVICE...
machine ash    web cache
machine birch  web cache
machine cedar  web api
machine elm    web api
machine fir    web
machine hazel  api db
machine larch  db
machine oak    db
