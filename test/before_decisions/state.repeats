ๅ๗หXoÿฃฤล๛’”ไฦฉ
* 9-XA้วýซ1ลTิGั