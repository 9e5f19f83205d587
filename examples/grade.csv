name,reading,support,friends,together,apart,notes
Aaliyah,low,,Priya; Willa,,,
Amir,middle,,Camila; Mia,,,
Ava,middle,,Eli; Nia; Lily,,Chloe,
Ben,low,,Omar; Imani,,Jack; Omar,
Camila,middle,,Amir; Elena; Yusuf,,,
Carlos,middle,,Elena; Camila; José,,,
Chloe,low,,Leo; Victor; Elena,,,
Daniel,middle,,Mei; Oliver; Maya,,,
Diego,middle,,Willa; Priya; Ava,,Victor,
Elena,low,Speech,Amir; Camila,,,
Eli,middle,ELL,Ava; Nia,,,
Emma,middle,,Kai; Lily; Nora,,,
Ethan,high,,Rosa; Eli; Lily,,,
Fatima,middle,,Noah; Oliver; Ava,,,
Finn,high,,Theo,,Theo,
Grace,middle,,Leo; Victor; Lucas,,,
Hana,middle,,José,,,
Henry,middle,ELL,Kai; Emma,,,
Imani,low,IEP,Finn; Ben,,,
Isaac,middle,,Victor; Chloe,,,
Jack,high,IEP,Aaliyah; Priya,,Omar,
Jamal,high,,José; Ethan,,,
José,middle,,Hana; Ravi; Tomas,,,
Kai,low,,Lily; Emma; Nora,,,
Layla,high,,Theo; Lucas,,,
Leo,high,,Grace; Victor; Rosa,Lily,,twins
Lily,high,,Nora; Emma,,,
Lucas,middle,,Maya; Theo,,,
Maya,middle,Speech,Lucas; Sofia,,,
Mei,low,ELL,Daniel; Noah; Oliver,Hana,,Hana translates for her
Mia,low,,Camila; Elena,,,
Nia,middle,,Ethan; Ava,,Nora,
Noah,middle,,Oliver; Mei,,,
Nora,middle,,Emma; Kai; Elena,,,
Oliver,middle,Speech,Fatima; Noah,,,
Omar,low,ELL; Speech,Imani; Uma; Emma,,,
Priya,low,,Willa; Jack,,,
Quinn,,,,,,new in the fall
Ravi,middle,,Hana; Jamal; Nia,,,
Rosa,low,,Nia; Eli,,,
Ruby,high,,Yusuf; Zoë,,Willa,
Sam,middle,IEP,Ruby; Yusuf; Noah,,,
Sofia,low,,Layla; Theo,,,
Theo,middle,,Lucas; Sofia; Diego,,,
Tomas,low,IEP; ELL,Zoë; Ruby; Yusuf,,,
Uma,middle,,Imani; Finn,,,
Victor,middle,IEP,Chloe; Isaac,,,
Willa,middle,,Jack; Diego,,,
Yusuf,middle,,Sam; Ruby; Eli,,,
Zoë,low,ELL,Sam; Yusuf; Ben,,,
