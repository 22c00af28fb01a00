# Each character is a word by itself, and is also around a word and inside one.
# A line begins with its number, so that no two are alike once case is ignored.
page type-case
line 1
path 1 0 1 1 ! 2 !a! 3 a!b 4 " 5 "a" 6 a"b 7 # 8 #a# 9 a#b 10 $ 11 $a$ 12 a$b 13 % 14 %a% 15 a%b 16 & 17 &a& 18 a&b 19 ' 20 'a' 21 a'b 22 ( 23 (a( 24 a(b 25
line 2
path 1 0 2 1 ) 2 )a) 3 a)b 4 * 5 *a* 6 a*b 7 + 8 +a+ 9 a+b 10 , 11 ,a, 12 a,b 13 - 14 -a- 15 a-b 16 . 17 .a. 18 a.b 19 / 20 /a/ 21 a/b 22 0 23 0a0 24 a0b 25
line 3
path 1 0 3 1 1 2 1a1 3 a1b 4 2 5 2a2 6 a2b 7 3 8 3a3 9 a3b 10 4 11 4a4 12 a4b 13 5 14 5a5 15 a5b 16 6 17 6a6 18 a6b 19 7 20 7a7 21 a7b 22 8 23 8a8 24 a8b 25
line 4
path 1 0 4 1 9 2 9a9 3 a9b 4 : 5 :a: 6 a:b 7 ; 8 ;a; 9 a;b 10 < 11 <a< 12 a<b 13 = 14 =a= 15 a=b 16 > 17 >a> 18 a>b 19 ? 20 ?a? 21 a?b 22 @ 23 @a@ 24 a@b 25
line 5
path 1 0 5 1 A 2 AaA 3 aAb 4 B 5 BaB 6 aBb 7 C 8 CaC 9 aCb 10 D 11 DaD 12 aDb 13 E 14 EaE 15 aEb 16 F 17 FaF 18 aFb 19 G 20 GaG 21 aGb 22 H 23 HaH 24 aHb 25
line 6
path 1 0 6 1 I 2 IaI 3 aIb 4 J 5 JaJ 6 aJb 7 K 8 KaK 9 aKb 10 L 11 LaL 12 aLb 13 M 14 MaM 15 aMb 16 N 17 NaN 18 aNb 19 O 20 OaO 21 aOb 22 P 23 PaP 24 aPb 25
line 7
path 1 0 7 1 Q 2 QaQ 3 aQb 4 R 5 RaR 6 aRb 7 S 8 SaS 9 aSb 10 T 11 TaT 12 aTb 13 U 14 UaU 15 aUb 16 V 17 VaV 18 aVb 19 W 20 WaW 21 aWb 22 X 23 XaX 24 aXb 25
line 8
path 1 0 8 1 Y 2 YaY 3 aYb 4 Z 5 ZaZ 6 aZb 7 [ 8 [a[ 9 a[b 10 \ 11 \a\ 12 a\b 13 ] 14 ]a] 15 a]b 16 ^ 17 ^a^ 18 a^b 19 _ 20 _a_ 21 a_b 22 ` 23 `a` 24 a`b 25
line 9
path 1 0 9 1 a 2 aaa 3 aab 4 b 5 bab 6 abb 7 c 8 cac 9 acb 10 d 11 dad 12 adb 13 e 14 eae 15 aeb 16 f 17 faf 18 afb 19 g 20 gag 21 agb 22 h 23 hah 24 ahb 25
line 10
path 1 0 10 1 i 2 iai 3 aib 4 j 5 jaj 6 ajb 7 k 8 kak 9 akb 10 l 11 lal 12 alb 13 m 14 mam 15 amb 16 n 17 nan 18 anb 19 o 20 oao 21 aob 22 p 23 pap 24 apb 25
line 11
path 1 0 11 1 q 2 qaq 3 aqb 4 r 5 rar 6 arb 7 s 8 sas 9 asb 10 t 11 tat 12 atb 13 u 14 uau 15 aub 16 v 17 vav 18 avb 19 w 20 waw 21 awb 22 x 23 xax 24 axb 25
line 12
path 1 0 12 1 y 2 yay 3 ayb 4 z 5 zaz 6 azb 7 { 8 {a{ 9 a{b 10 | 11 |a| 12 a|b 13 } 14 }a} 15 a}b 16 ~ 17 ~a~ 18 a~b 19 ¡ 20 ¡a¡ 21 a¡b 22 ¢ 23 ¢a¢ 24 a¢b 25
line 13
path 1 0 13 1 £ 2 £a£ 3 a£b 4 ¤ 5 ¤a¤ 6 a¤b 7 ¥ 8 ¥a¥ 9 a¥b 10 ¦ 11 ¦a¦ 12 a¦b 13 § 14 §a§ 15 a§b 16 ¨ 17 ¨a¨ 18 a¨b 19 © 20 ©a© 21 a©b 22 ª 23 ªaª 24 aªb 25
line 14
path 1 0 14 1 « 2 «a« 3 a«b 4 ¬ 5 ¬a¬ 6 a¬b 7 ® 8 ®a® 9 a®b 10 ¯ 11 ¯a¯ 12 a¯b 13 ° 14 °a° 15 a°b 16 ± 17 ±a± 18 a±b 19 ² 20 ²a² 21 a²b 22 ³ 23 ³a³ 24 a³b 25
line 15
path 1 0 15 1 ´ 2 ´a´ 3 a´b 4 µ 5 µaµ 6 aµb 7 ¶ 8 ¶a¶ 9 a¶b 10 · 11 ·a· 12 a·b 13 ¸ 14 ¸a¸ 15 a¸b 16 ¹ 17 ¹a¹ 18 a¹b 19 º 20 ºaº 21 aºb 22 » 23 »a» 24 a»b 25
line 16
path 1 0 16 1 ¼ 2 ¼a¼ 3 a¼b 4 ½ 5 ½a½ 6 a½b 7 ¾ 8 ¾a¾ 9 a¾b 10 ¿ 11 ¿a¿ 12 a¿b 13 À 14 ÀaÀ 15 aÀb 16 Á 17 ÁaÁ 18 aÁb 19 Â 20 ÂaÂ 21 aÂb 22 Ã 23 ÃaÃ 24 aÃb 25
line 17
path 1 0 17 1 Ä 2 ÄaÄ 3 aÄb 4 Å 5 ÅaÅ 6 aÅb 7 Æ 8 ÆaÆ 9 aÆb 10 Ç 11 ÇaÇ 12 aÇb 13 È 14 ÈaÈ 15 aÈb 16 É 17 ÉaÉ 18 aÉb 19 Ê 20 ÊaÊ 21 aÊb 22 Ë 23 ËaË 24 aËb 25
line 18
path 1 0 18 1 Ì 2 ÌaÌ 3 aÌb 4 Í 5 ÍaÍ 6 aÍb 7 Î 8 ÎaÎ 9 aÎb 10 Ï 11 ÏaÏ 12 aÏb 13 Ð 14 ÐaÐ 15 aÐb 16 Ñ 17 ÑaÑ 18 aÑb 19 Ò 20 ÒaÒ 21 aÒb 22 Ó 23 ÓaÓ 24 aÓb 25
line 19
path 1 0 19 1 Ô 2 ÔaÔ 3 aÔb 4 Õ 5 ÕaÕ 6 aÕb 7 Ö 8 ÖaÖ 9 aÖb 10 × 11 ×a× 12 a×b 13 Ø 14 ØaØ 15 aØb 16 Ù 17 ÙaÙ 18 aÙb 19 Ú 20 ÚaÚ 21 aÚb 22 Û 23 ÛaÛ 24 aÛb 25
line 20
path 1 0 20 1 Ü 2 ÜaÜ 3 aÜb 4 Ý 5 ÝaÝ 6 aÝb 7 Þ 8 ÞaÞ 9 aÞb 10 ß 11 ßaß 12 aßb 13 à 14 àaà 15 aàb 16 á 17 áaá 18 aáb 19 â 20 âaâ 21 aâb 22 ã 23 ãaã 24 aãb 25
line 21
path 1 0 21 1 ä 2 äaä 3 aäb 4 å 5 åaå 6 aåb 7 æ 8 æaæ 9 aæb 10 ç 11 çaç 12 açb 13 è 14 èaè 15 aèb 16 é 17 éaé 18 aéb 19 ê 20 êaê 21 aêb 22 ë 23 ëaë 24 aëb 25
line 22
path 1 0 22 1 ì 2 ìaì 3 aìb 4 í 5 íaí 6 aíb 7 î 8 îaî 9 aîb 10 ï 11 ïaï 12 aïb 13 ð 14 ðað 15 aðb 16 ñ 17 ñañ 18 añb 19 ò 20 òaò 21 aòb 22 ó 23 óaó 24 aób 25
line 23
path 1 0 23 1 ô 2 ôaô 3 aôb 4 õ 5 õaõ 6 aõb 7 ö 8 öaö 9 aöb 10 ÷ 11 ÷a÷ 12 a÷b 13 ø 14 øaø 15 aøb 16 ù 17 ùaù 18 aùb 19 ú 20 úaú 21 aúb 22 û 23 ûaû 24 aûb 25
line 24
path 1 0 24 1 ü 2 üaü 3 aüb 4 ý 5 ýaý 6 aýb 7 þ 8 þaþ 9 aþb 10 ÿ 11 ÿaÿ 12 aÿb 13 Ā 14 ĀaĀ 15 aĀb 16 ā 17 āaā 18 aāb 19 Ă 20 ĂaĂ 21 aĂb 22 ă 23 ăaă 24 aăb 25
line 25
path 1 0 25 1 Ą 2 ĄaĄ 3 aĄb 4 ą 5 ąaą 6 aąb 7 Ć 8 ĆaĆ 9 aĆb 10 ć 11 ćać 12 aćb 13 Ĉ 14 ĈaĈ 15 aĈb 16 ĉ 17 ĉaĉ 18 aĉb 19 Ċ 20 ĊaĊ 21 aĊb 22 ċ 23 ċaċ 24 aċb 25
line 26
path 1 0 26 1 Č 2 ČaČ 3 aČb 4 č 5 čač 6 ačb 7 Ď 8 ĎaĎ 9 aĎb 10 ď 11 ďaď 12 aďb 13 Đ 14 ĐaĐ 15 aĐb 16 đ 17 đađ 18 ađb 19 Ē 20 ĒaĒ 21 aĒb 22 ē 23 ēaē 24 aēb 25
line 27
path 1 0 27 1 Ĕ 2 ĔaĔ 3 aĔb 4 ĕ 5 ĕaĕ 6 aĕb 7 Ė 8 ĖaĖ 9 aĖb 10 ė 11 ėaė 12 aėb 13 Ę 14 ĘaĘ 15 aĘb 16 ę 17 ęaę 18 aęb 19 Ě 20 ĚaĚ 21 aĚb 22 ě 23 ěaě 24 aěb 25
line 28
path 1 0 28 1 Ĝ 2 ĜaĜ 3 aĜb 4 ĝ 5 ĝaĝ 6 aĝb 7 Ğ 8 ĞaĞ 9 aĞb 10 ğ 11 ğağ 12 ağb 13 Ġ 14 ĠaĠ 15 aĠb 16 ġ 17 ġaġ 18 aġb 19 Ģ 20 ĢaĢ 21 aĢb 22 ģ 23 ģaģ 24 aģb 25
line 29
path 1 0 29 1 Ĥ 2 ĤaĤ 3 aĤb 4 ĥ 5 ĥaĥ 6 aĥb 7 Ħ 8 ĦaĦ 9 aĦb 10 ħ 11 ħaħ 12 aħb 13 Ĩ 14 ĨaĨ 15 aĨb 16 ĩ 17 ĩaĩ 18 aĩb 19 Ī 20 ĪaĪ 21 aĪb 22 ī 23 īaī 24 aīb 25
line 30
path 1 0 30 1 Ĭ 2 ĬaĬ 3 aĬb 4 ĭ 5 ĭaĭ 6 aĭb 7 Į 8 ĮaĮ 9 aĮb 10 į 11 įaį 12 aįb 13 İ 14 İaİ 15 aİb 16 ı 17 ıaı 18 aıb 19 Ĳ 20 ĲaĲ 21 aĲb 22 ĳ 23 ĳaĳ 24 aĳb 25
line 31
path 1 0 31 1 Ĵ 2 ĴaĴ 3 aĴb 4 ĵ 5 ĵaĵ 6 aĵb 7 Ķ 8 ĶaĶ 9 aĶb 10 ķ 11 ķaķ 12 aķb 13 ĸ 14 ĸaĸ 15 aĸb 16 Ĺ 17 ĹaĹ 18 aĹb 19 ĺ 20 ĺaĺ 21 aĺb 22 Ļ 23 ĻaĻ 24 aĻb 25
line 32
path 1 0 32 1 ļ 2 ļaļ 3 aļb 4 Ľ 5 ĽaĽ 6 aĽb 7 ľ 8 ľaľ 9 aľb 10 Ŀ 11 ĿaĿ 12 aĿb 13 ŀ 14 ŀaŀ 15 aŀb 16 Ł 17 ŁaŁ 18 aŁb 19 ł 20 łał 21 ałb 22 Ń 23 ŃaŃ 24 aŃb 25
line 33
path 1 0 33 1 ń 2 ńań 3 ańb 4 Ņ 5 ŅaŅ 6 aŅb 7 ņ 8 ņaņ 9 aņb 10 Ň 11 ŇaŇ 12 aŇb 13 ň 14 ňaň 15 aňb 16 ŉ 17 ŉaŉ 18 aŉb 19 Ŋ 20 ŊaŊ 21 aŊb 22 ŋ 23 ŋaŋ 24 aŋb 25
line 34
path 1 0 34 1 Ō 2 ŌaŌ 3 aŌb 4 ō 5 ōaō 6 aōb 7 Ŏ 8 ŎaŎ 9 aŎb 10 ŏ 11 ŏaŏ 12 aŏb 13 Ő 14 ŐaŐ 15 aŐb 16 ő 17 őaő 18 aőb 19 Œ 20 ŒaŒ 21 aŒb 22 œ 23 œaœ 24 aœb 25
line 35
path 1 0 35 1 Ŕ 2 ŔaŔ 3 aŔb 4 ŕ 5 ŕaŕ 6 aŕb 7 Ŗ 8 ŖaŖ 9 aŖb 10 ŗ 11 ŗaŗ 12 aŗb 13 Ř 14 ŘaŘ 15 aŘb 16 ř 17 řař 18 ařb 19 Ś 20 ŚaŚ 21 aŚb 22 ś 23 śaś 24 aśb 25
line 36
path 1 0 36 1 Ŝ 2 ŜaŜ 3 aŜb 4 ŝ 5 ŝaŝ 6 aŝb 7 Ş 8 ŞaŞ 9 aŞb 10 ş 11 şaş 12 aşb 13 Š 14 ŠaŠ 15 aŠb 16 š 17 šaš 18 ašb 19 Ţ 20 ŢaŢ 21 aŢb 22 ţ 23 ţaţ 24 aţb 25
line 37
path 1 0 37 1 Ť 2 ŤaŤ 3 aŤb 4 ť 5 ťať 6 aťb 7 Ŧ 8 ŦaŦ 9 aŦb 10 ŧ 11 ŧaŧ 12 aŧb 13 Ũ 14 ŨaŨ 15 aŨb 16 ũ 17 ũaũ 18 aũb 19 Ū 20 ŪaŪ 21 aŪb 22 ū 23 ūaū 24 aūb 25
line 38
path 1 0 38 1 Ŭ 2 ŬaŬ 3 aŬb 4 ŭ 5 ŭaŭ 6 aŭb 7 Ů 8 ŮaŮ 9 aŮb 10 ů 11 ůaů 12 aůb 13 Ű 14 ŰaŰ 15 aŰb 16 ű 17 űaű 18 aűb 19 Ų 20 ŲaŲ 21 aŲb 22 ų 23 ųaų 24 aųb 25
line 39
path 1 0 39 1 Ŵ 2 ŴaŴ 3 aŴb 4 ŵ 5 ŵaŵ 6 aŵb 7 Ŷ 8 ŶaŶ 9 aŶb 10 ŷ 11 ŷaŷ 12 aŷb 13 Ÿ 14 ŸaŸ 15 aŸb 16 Ź 17 ŹaŹ 18 aŹb 19 ź 20 źaź 21 aźb 22 Ż 23 ŻaŻ 24 aŻb 25
line 40
path 1 0 40 1 ż 2 żaż 3 ażb 4 Ž 5 ŽaŽ 6 aŽb 7 ž 8 žaž 9 ažb 10 ſ 11 ſaſ 12 aſb 13 ‐ 14 ‐a‐ 15 a‐b 16 ‑ 17 ‑a‑ 18 a‑b 19 ‒ 20 ‒a‒ 21 a‒b 22 – 23 –a– 24 a–b 25
line 41
path 1 0 41 1 — 2 —a— 3 a—b 4 ― 5 ―a― 6 a―b 7 ‖ 8 ‖a‖ 9 a‖b 10 ‗ 11 ‗a‗ 12 a‗b 13 ‘ 14 ‘a‘ 15 a‘b 16 ’ 17 ’a’ 18 a’b 19 ‚ 20 ‚a‚ 21 a‚b 22 ‛ 23 ‛a‛ 24 a‛b 25
line 42
path 1 0 42 1 “ 2 “a“ 3 a“b 4 ” 5 ”a” 6 a”b 7 „ 8 „a„ 9 a„b 10 ‟ 11 ‟a‟ 12 a‟b 13 † 14 †a† 15 a†b 16 ‡ 17 ‡a‡ 18 a‡b 19 • 20 •a• 21 a•b 22 ‣ 23 ‣a‣ 24 a‣b 25
line 43
path 1 0 43 1 ․ 2 ․a․ 3 a․b 4 ‥ 5 ‥a‥ 6 a‥b 7 … 8 …a… 9 a…b 10 ‧ 11 ‧a‧ 12 a‧b 13 ‰ 14 ‰a‰ 15 a‰b 16 ‱ 17 ‱a‱ 18 a‱b 19 ′ 20 ′a′ 21 a′b 22 ″ 23 ″a″ 24 a″b 25
line 44
path 1 0 44 1 ‴ 2 ‴a‴ 3 a‴b 4 ‵ 5 ‵a‵ 6 a‵b 7 ‶ 8 ‶a‶ 9 a‶b 10 ‷ 11 ‷a‷ 12 a‷b 13 ‸ 14 ‸a‸ 15 a‸b 16 ‹ 17 ‹a‹ 18 a‹b 19 › 20 ›a› 21 a›b 22 ※ 23 ※a※ 24 a※b 25
line 45
path 1 0 45 1 ‼ 2 ‼a‼ 3 a‼b 4 ‽ 5 ‽a‽ 6 a‽b 7 ‾ 8 ‾a‾ 9 a‾b 10 ₠ 11 ₠a₠ 12 a₠b 13 ₡ 14 ₡a₡ 15 a₡b 16 ₢ 17 ₢a₢ 18 a₢b 19 ₣ 20 ₣a₣ 21 a₣b 22 ₤ 23 ₤a₤ 24 a₤b 25
line 46
path 1 0 46 1 ₥ 2 ₥a₥ 3 a₥b 4 ₦ 5 ₦a₦ 6 a₦b 7 ₧ 8 ₧a₧ 9 a₧b 10 ₨ 11 ₨a₨ 12 a₨b 13 ₩ 14 ₩a₩ 15 a₩b 16 ₪ 17 ₪a₪ 18 a₪b 19 ₫ 20 ₫a₫ 21 a₫b 22 € 23 €a€ 24 a€b 25
line 47
path 1 0 47 1 ™ 2 ™a™ 3 a™b 4 ⅓ 5 ⅓a⅓ 6 a⅓b 7 ⅔ 8 ⅔a⅔ 9 a⅔b 10 ⅕ 11 ⅕a⅕ 12 a⅕b 13 ⅖ 14 ⅖a⅖ 15 a⅖b 16 ⅗ 17 ⅗a⅗ 18 a⅗b 19 ⅘ 20 ⅘a⅘ 21 a⅘b 22 ⅙ 23 ⅙a⅙ 24 a⅙b 25
line 48
path 1 0 48 1 ⅚ 2 ⅚a⅚ 3 a⅚b 4 ⅛ 5 ⅛a⅛ 6 a⅛b 7 ⅜ 8 ⅜a⅜ 9 a⅜b 10 ⅝ 11 ⅝a⅝ 12 a⅝b 13 ⅞ 14 ⅞a⅞ 15 a⅞b 16 Σ 17 ΣaΣ 18 aΣb 19 ς 20 ςaς 21 aςb 22 σ 23 σaσ 24 aσb 25
line 49
path 1 0 49 1 Ж 2 ЖaЖ 3 aЖb 4 ﬀ 5 ﬀaﬀ 6 aﬀb 7 ﬁ 8 ﬁaﬁ 9 aﬁb 10 ﬂ 11 ﬂaﬂ 12 aﬂb 13 ﬃ 14 ﬃaﬃ 15 aﬃb 16 ﬄ 17 ﬄaﬄ 18 aﬄb 19 ﬅ 20 ﬅaﬅ 21 aﬅb 22 ﬆ 23 ﬆaﬆ 24 aﬆb 25
