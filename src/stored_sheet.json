{
  "id": "9b39165a-c513-4658-9a8c-e7d15cf190eb",
  "place": "/jobs/JOB_ID/rate#sheet 0 0",
  "path": "/jobs/JOB_ID/rate",
  "key": "JOB_ID[[[\"returned_on\"],\"{\\\"kind\\\":\\\"parsed\\\",\\\"isOptional\\\":true,\\\"names\\\":[],\\\"parts\\\":[],\\\"rowKey\\\":null,\\\"hasPassword\\\":false}\",[5,\"\",\"\",null,false,[]],[1,\"2027-03-01\",\"2027-03-01\",null,false,[]]]]",
  "presets": [
    [["returned_on"],"{\"kind\":\"parsed\",\"isOptional\":true,\"names\":[],\"parts\":[],\"rowKey\":null,\"hasPassword\":false}",[5,"","",null,false,[]],[1,"2027-03-01","2027-03-01",null,false,[]]]
  ],
  "changes": [
    [["marks","[\"./share/head.Mark\",\"front_left\"]","hold"],"{\"kind\":\"number\",\"isOptional\":true,\"names\":[],\"parts\":[],\"rowKey\":null,\"hasPassword\":false}",[5,"","",null,false,[]],[1,"4","4",null,false,[]],[2,[0],1755305535]],
    [["advice"],"{\"kind\":\"text\",\"isOptional\":false,\"names\":[],\"parts\":[],\"rowKey\":null,\"hasPassword\":false}",[0,"","",null,false,[]],[0,"Less gel.","Less gel.",null,false,[]]],
    [["begun"],"{\"kind\":\"record\",\"isOptional\":true,\"names\":[\"at\",\"job_corrected_at\"],\"parts\":[{\"kind\":\"moment\",\"isOptional\":false,\"names\":[],\"parts\":[],\"rowKey\":null,\"hasPassword\":false},{\"kind\":\"moment\",\"isOptional\":true,\"names\":[],\"parts\":[],\"rowKey\":null,\"hasPassword\":false}],\"rowKey\":null,\"hasPassword\":false}",[5,"","",null,false,[[0,"","",null,false,[]],[5,"","",null,false,[]]],[[0,"","",null,false,[]],[5,"","",null,false,[]]]],[1,"","",null,false,[[0,"2027-03-01T09:00:00.401262Z","2027-03-01T09:00:00.401262Z",null,false,[]],[5,"","",null,false,[]]]]]
  ],
  "fields": {"marks.0.hold":[{"label":"","text":"Front left: 4 Secure"}],"marks.1.hold":[],"marks.2.hold":[],"marks.3.hold":[],"marks.4.hold":[],"marks.5.hold":[],"marks.6.hold":[],"advice":[{"label":"Advice for the apprentice","text":"Less gel."}]},
  "changedAt": 1803891600401
}
