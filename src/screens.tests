import ./samples { small_day }

expect timetable(small_day()) == """
  6 legs. The crew bases are ORD and ATL.
     1  ORD 06:00 - STL 07:00
     2  STL 07:29 - ORD 08:29
     3  STL 07:30 - ORD 08:30
     4  ORD 09:00 - ATL 11:00
     5  ATL 14:00 - ORD 16:00
     6  ATL 14:01 - ORD 16:01
  """
