 ÿÿÿÿÿÿÿž#ž.¾ ÿÿÿÿÿÿÿž#ƒ ™.‚# ™.‚# ™ ÿÿÿÿÿÿÿž#ƒ ™~‚# ™~‚# ™ñ‚‡«dúÍ(!ˆ‚­Büú ÿÿÿÿÿÿÿž#’|#‰.’|.|.‰¤¨dñ‚‡«dúÍ(!ˆ‚­Büúð‚‡«dú]Wæ‚­BüúN ÿÿÿÿÿÿÿž#’|#‰.’|~‰.’|~‰¤¨dñ‚‡«dú>@è€‚­Büú$ð‚‡«dú­–üU‚­Büú