flowers.test
bluefinch.example
b1uefinch-deals.invalid
nortwhind.test
amce.example
