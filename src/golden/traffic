ƒD/–YÏL)}