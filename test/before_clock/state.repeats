Έa‰ΙνύΏBΕΣ­;pΘiΡÒΚ„‹I#ΛN™“4