{"checksum":"5f974641","protocol":{"attempts":6,"times_of_day":2,"days":3,"working_times":["morning","midday","evening"],"appointment_days":5},"target":3,"households":[[3,{"batch":0,"listed_languages":[],"reports":[{"household":3,"interviewer":1,"slot":{"date":"2027-03-01","time":"morning"},"outcome":{"appointment":{"date":"2027-03-02","time":"evening"}}}]}],[1,{"batch":0,"listed_languages":[],"reports":[{"household":1,"interviewer":1,"slot":{"date":"2027-03-01","time":"morning"},"outcome":"declined"}]}],[2,{"batch":0,"listed_languages":[],"reports":[{"household":2,"interviewer":1,"slot":{"date":"2027-03-01","time":"morning"},"outcome":{"away":{"whereabouts":"fields","back":"evening"}}}]}],[9,{"batch":1,"listed_languages":[],"reports":[],"open_visit":{"household":9,"interviewer":1,"slot":{"date":"2027-03-01","time":"morning"},"purpose":"first_visit"}}],[8,{"batch":1,"listed_languages":[],"reports":[]}],[7,{"batch":2,"listed_languages":[],"reports":[]}]],"reserve_batches":2,"released_batches":1}
