{"club":{"roster":{"players":[{"id":0,"name":"Fay","position":"keeper","attack":1,"defense":8,"stamina":4,"is_present":false},{"id":1,"name":"Ed","position":"keeper","attack":2,"defense":6,"stamina":5,"is_present":false},{"id":2,"name":"Di","position":"defender","attack":3,"defense":9,"stamina":6,"is_present":true},{"id":3,"name":"Cy","position":"defender","attack":4,"defense":7,"stamina":8,"is_present":false},{"id":4,"name":"Bo","position":"forward","attack":9,"defense":2,"stamina":7,"is_present":true},{"id":5,"name":"Ann","position":"forward","attack":10,"defense":3,"stamina":9,"is_present":true},{"id":6,"name":"Gil","position":"midfielder","attack":6,"defense":5,"stamina":10,"is_present":false}],"next_id":7},"games":[],"team_count":2,"shirts":["white","blue","yellow","red"],"extra_player":"plays","is_sample":false},"offers":[{"seats":[{"player":{"id":2,"name":"Di","position":"defender","attack":3,"defense":9,"stamina":6,"is_present":true},"team":0,"is_locked":true},{"player":{"id":4,"name":"Bo","position":"forward","attack":9,"defense":2,"stamina":7,"is_present":true},"team":1,"is_locked":false},{"player":{"id":5,"name":"Ann","position":"forward","attack":10,"defense":3,"stamina":9,"is_present":true},"team":0,"is_locked":false}],"team_count":2}],"chosen":0,"kickoff":{"at":"2027-03-01T09:00:00.000252Z","day":"2027-03-01"}}
