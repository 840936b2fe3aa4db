member,name,apartment,moved_in,moved_out
101,Ingrid Åberg,1A,2011-09-01,
102,The Okafors,1B,2018-03-01,
103,Tomás Reyes,2A,2020-07-15,2026-03-31
104,Mei and Jun Chen,2B,2016-01-01,2026-08-31
104,Mei and Jun Chen,3B,2026-09-01,
105,Hanna Müller,3A,2022-11-01,
106,The Haddads,3B,2009-05-01,2026-07-31
107,Priya Nair,2A,2026-06-01,
