Sung
Adeyemi
